// A panel that shows the chosen craft's memory, or else where one reading's eight permits are.
import ../picture/vessels
import ../rules/carrier { ReadingId }
import ../rules/network { Reading }
import ../sea/chart
import ../sea/craft { Craft }
import ../sea/tracking
import ../sea/trench
import ./orders
import ./selection
import ./waiting
import ./world

pub view Inspector() {
  <section class="panel inspector" aria-label="Inspector">
    if selection.picked is some(id) and world.sea.craft(id) is some(craft) {
      <Memory craft={craft}/>
    } else if world.followed is some(id) and world.sea.network.readings.get(id) is some(reading) {
      <Journey id={id} reading={reading}/>
    } else {
      <p>"No readings are in the water."</p>
    }
  </section>
}

view Journey(id: ReadingId, reading: Reading) {
  <h2>
    "Following reading {id}, from {trench.meters_deep(chart.patches[reading.patch]).with_commas()} m"
  </h2>
  <p>{tracking.reading_status(world.sea, id)}</p>
  <ul class="glow-{vessels.glow_number(reading.source)}">
    for share in tracking.shares(world.sea, id) {
      <Permits label={share.name} count={share.permits}/>
    }
    <Permits class="retired" label="Retired" count={reading.retired}/>
  </ul>
  <p class="muted">"Its copies are ringed in white. Tap a craft to see what it carries."</p>
}

view Permits(label: Str, count: Int, ...li) {
  <li ...>
    <span>{label}</span>
    for permit in 0..count { <i class="permit"></i> }
    <b>"{count}"</b>
  </li>
}

view Memory(craft: Craft) {
  carrier = world.sea.network.carriers.get(craft.id) else return

  <h2>"{craft.name} holds {carrier.copies.size} of {carrier.kind.memory} copies"</h2>
  if world.links.get(craft.id) is some(link) { <p class="route">{link.sentence()}</p> }
  <p>{tracking.craft_status(world.sea, craft)}</p>
  <div class="memory">
    for id in carrier.copies.keys().sorted() {
      glow = vessels.glow_number(world.sea.network.readings[id].source)
      <button
        class="plain glow-{glow}"
        aria-label="Follow reading {id}"
        on.click={
          world.follow(id)
          selection.clear()
        }
      >
        "{carrier.permits(id)}"
      </button>
    }
    for slot in carrier.copies.size..carrier.kind.memory { <span></span> }
  </div>
  <p class="muted">"Each copy shows its permits. Pick one to follow it."</p>
  <div class="orders">
    <button
      class="small"
      disabled={craft.stage == :homeward}
      on.click={waiting.begin(craft.id, by_keys: event.click_count == 0)}
    >
      if craft.kind() == :submersible { "New loop" } else { "Move" }
    </button>
    <button class="small" disabled={craft.stage == :homeward} on.click={orders.recall(craft.id)}>
      "Recall"
    </button>
    <button class="small" on.click={selection.clear()}>"Close"</button>
  </div>
}
