// The Mirror Mint, an idle game about numbers that read the same backward.
import icons { Icon }
import ./game
import ./views/machine_panel { MachinePanel }
import ./wording

view Page() {
  <div class="page dark">
    <header class="masthead">
      <h1>"The Mirror Mint"</h1>
      <p class="gems"><Icon name={icons.gem}/>{wording.gems(game.mint.gems())}</p>
    </header>
    <main>
      <MachinePanel/>
    </main>
  </div>
}
