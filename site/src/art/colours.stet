// Each child's idea of each colour: a pan of paint, a pen and a crayon.
import ../rules/words { Livery }

pub table Colour | paint: u32 | pen: u32 | crayon: u32 {
  red            | 0xd4614f   | 0xf5352f | 0xe0262b
  orange         | 0xe89a55   | 0xff8c1f | 0xf57d18
  yellow         | 0xf0cf62   | 0xffe12e | 0xf9cc14
  lime           | 0xb9cc7c   | 0xa4e552 | 0x8cc832
  green          | 0x76a26c   | 0x25bd5c | 0x2a9d42
  pine           | 0x4c7a68   | 0x128a62 | 0x17703f
  teal           | 0x6db3b0   | 0x22cfcb | 0x17a8a4
  sky            | 0xa3c8e4   | 0x8fdcff | 0x5cb4ee
  blue           | 0x5c88bd   | 0x2c7bf5 | 0x2360cf
  navy           | 0x4d5890   | 0x4a4fc4 | 0x2c318c
  purple         | 0x9479b0   | 0xa348e8 | 0x8038b4
  lilac          | 0xbbaed2   | 0xd3b0ff | 0xb48ade
  pink           | 0xeaa6a6   | 0xff8cc2 | 0xf573ac
  peach          | 0xf3cba8   | 0xffd0ac | 0xf8b68a
  sand           | 0xe3cb9a   | 0xf8dd8e | 0xe8bc62
  brick          | 0xc3846a   | 0xe86a45 | 0xc9522e
  brown          | 0x9c7554   | 0xb06f38 | 0x8c5226
  grey           | 0xadb0b6   | 0xbcc4cf | 0x9297a3
  slate          | 0x727d92   | 0x78859c | 0x5b6478
  black          | 0x45434e   | 0x34323c | 0x28242c
  white          | 0xf6f3ee   | 0xffffff | 0xf0edf2
}

pub table of_livery(livery: Livery) -> Colour {
  :red    => :red
  :blue   => :blue
  :green  => :green
  :yellow => :yellow
  :orange => :orange
  :purple => :purple
}

// A colour that will show up as a line round this one.
pub table darker(colour: Colour) -> Colour {
  :yellow or :peach => :orange
  :orange or :pink  => :red
  :lime             => :green
  :green or :teal   => :pine
  :sky              => :blue
  :blue             => :navy
  :lilac            => :purple
  :sand or :brick   => :brown
  :white or :grey   => :slate
  :slate or :brown  => :black
  else              => colour
}
