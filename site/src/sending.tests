// The page's tests of links.
import test_tabs { css, open_tab, wait }
import ./helpers/days { after, busiest_day, link_to, monday, our_day }
import ./helpers/tabs {
  another_browser, blank_tab, has_both_fairies, link_from, listed, open_page, reload, stored_days,
  stories, whereabouts,
}
import ./rules/journey { Journey }

with test_tabs

const refusal = "That link doesn't hold a day."

test "the longest day's link opens it elsewhere, is kept once, and is refused if it's cut short" {
  set_time_limit(20m)
  sender = open_page(kept: [busiest_day(4_294_967_295)])
  (link, told) = (link_from(sender), stories(sender))
  expect link.size <= 500 and told.size == 48 * 3
  sender.close()

  tab = open_page(link, device: another_browser)
  tab.visit(link)
  expect whereabouts(tab) == "8:45 pm, at Nan's, and all asleep" and not tab.is_visible(refusal)
  expect stories(tab) == told
  (rows, kept) = (listed(tab), stored_days(tab))
  expect rows.size == 1 and rows[0].contains("Begun Feb 28, 2027")

  tab.visit(link[..link.size - 1])
  expect tab.is_visible(refusal) and tab.address() == "/?seed=4294967295"
  expect listed(tab) == rows and stored_days(tab) == kept
}

test "a link opens at the start of its stretch, with its word waiting, and a reload goes on" {
  set_time_limit(20m)
  sender = open_page(kept: [after(our_day(10), [:call_out(:ferry)])])
  wait(6s)
  tab = open_page(link_from(sender), device: another_browser)
  sender.close()
  expect tab.texts(css(".theo .bubble")) == ["Turbine!"] and tab.address() == "/?seed=7"
  expect tab.is_visible("Nora will hear “Ferry!” after this picture.")
  wait(8s)
  reload(tab)
  expect has_both_fairies(tab) and stored_days(tab).size == 1
}

test "driving on from a link leaves the sender's day as it was, even in the sender's browser" {
  set_time_limit(20m)
  tab = open_page(kept: [our_day(3)])
  tab.visit(each("/", "/?seed=7") + link_from(tab)[1..])
  wait(9s)
  expect stored_days(tab).map(kept => kept.words.size).sorted() == [4, 5]
  expect stored_days(tab).has(our_day(3).diary(monday - 24h))
}

test "a link from 9:00 is kept at once, whatever date it gives" {
  tab = open_tab(link_to(Journey(7), begun: Moment.from_seconds(each(-1, 1) * 576_460_752_303)))
  expect listed(tab).size == 1 and listed(tab)[0].starts_with("Road 7, 9:00 am Begun ")
}

test "a refused link opens as if there were no seed" {
  tab = open_tab("/?seed=7#" + each("h", "%", "ewe%20z"))
  expect tab.is_visible(refusal) and tab.address() == "/?seed=1" and stored_days(tab).is_empty()
}

test "a browser that can't save still gives a link that opens the day" {
  set_time_limit(20m)
  sender = blank_tab()
  sender.set_storage_full(true)
  sender.visit("/?seed=7")
  sender.click("Ferry!")
  wait(17s)
  expect sender.is_visible("This browser can't keep the day.")
  tab = open_page(link_from(sender), device: another_browser)
  expect whereabouts(tab) == "9:30 am, in town" and stories(tab)[4].contains("and a fairy.")
}

test "a day from 9:00 that's in the glovebox comes first as soon as it's opened" {
  tab = open_tab(link_to(Journey(7)))
  tab.visit(link_to(our_day(48)))
  tab.click("Glovebox")
  tab.click("Open Road 7, 9:00 am")
  expect listed(tab)[0].starts_with("Road 7, 9:00 am")
}
