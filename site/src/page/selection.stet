// The craft whose panel is open, and whether the page is waiting for its new order.
import ../rules/carrier { CarrierId }
import ./world

type Selection = nothing | picked(CarrierId) | awaited(CarrierId)

var current = Selection.nothing
pub live picked = if @current is :picked(id) | :awaited(id) { some(id) } else { none }
pub live awaited = if @current is :awaited(id) { some(id) } else { none }
pub live awaited_kind = if @awaited is some(id) { world.sea.craft(id)?.kind() } else { none }

pub fn pick(id: CarrierId) { @current = :picked(id) }

pub fn clear() { @current = :nothing }

pub fn await_order(id: CarrierId) { @current = :awaited(id) }

pub fn stop_waiting() {
  if @awaited is some(id) { pick(id) }
}
