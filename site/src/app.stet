// The page.
import ./page/stage { Stage }

view Page() {
  <main class="light">
    <Stage/>
  </main>
}
