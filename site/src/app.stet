import ./input
import ./rules/tabletop { Tabletop }
import ./world
import ./views/census { Census }
import ./views/closeup { Closeup }
import ./views/corners { Corners }
import ./views/experiments { Experiments }
import ./views/magnets { MagnetPicker, RefusalLine }
import ./views/planet { Planet }
import ./views/settings { PinPicker, Temper }
import ./views/stage { Stage }

// Only the frame loop turns the birds.
claim never uses Tabletop.step except [world.animate]

view Page() {
  <main class="room dark" on.keydown.escape={input.escape()}>
    <header class="title">
      <h1><small>"A Table of "</small>"Compass Pigeons"</h1>
      <p>"Every bird is a compass needle that tugs on its neighbors. Drag a magnet across them."</p>
    </header>
    <div class="table">
      <div class="backdrop"></div>
      <Stage/>
      <Corners/>
      <RefusalLine/>
    </div>
    <div class="side left">
      <MagnetPicker/>
      <Experiments/>
      <PinPicker/>
      <Temper/>
    </div>
    <div class="side right">
      <Planet/>
      <Census/>
      <Closeup/>
    </div>
  </main>
}
