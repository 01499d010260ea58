import ./views/stage { Stage }

view Page() {
  <main class="room dark">
    <header class="title">
      <h1><small>"A Table of "</small>"Compass Pigeons"</h1>
      <p>"Every bird is a compass needle on a pin, and tugs on the birds around it."</p>
    </header>
    <div class="table"><Stage/></div>
  </main>
}
