// Carries out what the player asks for, and says so when it's refused or taken back.
import widgets/toasts
import ../rules/carrier { CarrierId }
import ./aim { Intent }
import ./panels
import ./selection
import ./world

pub fn carry_out(intent: Intent) {
  match intent {
    :pick(_, craft) => {
      selection.pick(craft)
      panels.show()
    }
    :drop(at) => {
      selection.clear()
      if world.drop_instrument(at) is none {
        toasts.show("Every instrument is in the water. Tap one to recall it.")
      }
    }
    :move(at, instrument) => {
      world.move_instrument(instrument, at)
      selection.stop_waiting()
    }
    :launch(_, patrol) => if world.launch(patrol) is none {
      toasts.show("Every submersible is in the water. Tap one to recall it.")
    }
    :give_loop(_, patrol, submersible) => {
      world.give_loop(submersible, patrol)
      selection.stop_waiting()
    }
    :too_small(_) => toasts.show("That loop is too small to patrol.")
  }
}

pub fn recall(id: CarrierId) {
  world.recall(id)
  selection.stop_waiting()
}

pub fn undo() {
  craft = world.undo() else return
  if selection.picked == craft.id { selection.clear() }
  if world.sea.craft(craft.id) is none {
    toasts.show("Took back {craft.name}.")
  } else {
    toasts.show("Took back {craft.name}. It's taking its copies to the buoy first.")
  }
}
