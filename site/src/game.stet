// The game in progress, which is saved in the browser after every move.
import json { Json }
import storage
import ./forecast { Stage }
import ./mint { Mint, Move }

data Saved { mint: Mint }
Saved is Json

live store = storage.slot("mint", Saved { mint: Mint() })

pub live mint = @store.value.mint
pub live machine = @mint.machines[0]
pub live stage = Stage.of(@machine.balance)

pub fn play(move: Move) { _ = @store.change(saved => saved.mint.play(0, move)) }
