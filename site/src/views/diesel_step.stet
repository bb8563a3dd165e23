// The tank's reading, the deliveries, and the supplier's terms.
import icons { Icon }
import ../rows { litres_text }
import ../rules/clock { Time }
import ../rules/diesel { Delivery, TankReading }
import ../rules/fuel { Litres }
import ../rules/supplier { Supplier }
import ../state
import ./litres_dialog { LitresDialog }
import ./step { Step }
import ./supplier_dialog { SupplierDialog }

// A reading or a delivery is none if it's a new one.
type Editing = nothing | reading(TankReading?) | delivery(Delivery?) | supplier

fn save_delivery(original: Delivery?, at: Time, litres: Litres) {
  match original {
    some(before) => state.put_delivery(Delivery { ..before, at, litres })
    none => state.add_delivery(at, litres)
  }
}

pub view DieselStep() {
  var editing = Editing.nothing

  <Step number={4} title="Diesel" is_done={state.entered.reading is not none}>
    view button() {
      <button class="small" on.click={@editing = :reading(none)}>"New reading"</button>
    }
    if state.entered.reading is some(reading) {
      <Entry
        name="the reading"
        at={reading.at}
        litres={reading.litres}
        class="reading"
        on.edit={@editing = :reading(reading)}
        on.remove={state.set_reading(none)}
      />
    } else {
      <p class="muted">"Enter what's in the tank, to see what to order and by when."</p>
    }
    <Deliveries on.edit={@editing = :delivery(value)}/>
    <div class="diesel-part">
      <header>
        <h3>"Supplier"</h3>
        <button class="small" on.click={@editing = :supplier}>"Edit supplier"</button>
      </header>
      <p class="terms">{terms_text(state.entered.supplier)}</p>
    </div>
  </Step>
  match @editing {
    :nothing => {}
    :reading(original) => <LitresDialog
      subject={:reading}
      first_time={original?.at else state.now}
      first_litres={original?.litres}
      on.save={state.set_reading(TankReading { at: value.0, litres: value.1 })}
      on.close={@editing = :nothing}
    />
    :delivery(original) => <LitresDialog
      subject={:delivery}
      first_time={original?.at else state.now}
      first_litres={original?.litres}
      on.save={save_delivery(original, value.0, value.1)}
      on.close={@editing = :nothing}
    />
    :supplier => <SupplierDialog on.close={@editing = :nothing}/>
  }
}

fn terms_text(supplier: Supplier) -> Text {
  days = supplier.weekdays.map(day => "{clock.weekday_names[day - 1].first_bytes(3)}").join(", ")
  "{days}, {clock.time_text(supplier.opens)} to {clock.time_text(supplier.closes)}. "
    + "Order {supplier.lead_hours} h ahead. A fill takes {supplier.fill_minutes} min."
}

view Deliveries(on.edit: Delivery?) {
  live latest_first = state.entered.deliveries.sorted_by(it => (it.at, it.id)).reversed()

  <div class="diesel-part">
    <header>
      <h3>"Deliveries"</h3>
      <button class="small" on.click={on.edit(none)}>"Add a delivery"</button>
    </header>
    if @latest_first.is_empty() {
      <p class="muted">"None is made or booked."</p>
    } else if state.entered.reading is none {
      <p class="muted">"These count once there's a reading."</p>
    }
    <div class="deliveries">
      for delivery in @latest_first {
        <Entry
          name="the delivery of {clock.moment_text(delivery.at)}"
          at={delivery.at}
          litres={delivery.litres}
          on.edit={on.edit(delivery)}
          on.remove={state.remove_delivery(delivery.id)}
        >
          if state.entered.reading is some(reading) and reading.takes_in(delivery) {
            ", in the reading"
          }
        </Entry>
      }
    </div>
  </div>
}

view Entry(name: Str, at: Int, litres: Int, children: view(), on.edit, on.remove, ...div) {
  <div class="entry" ...>
    <span><b>{litres_text(litres)}</b>" " <small>{clock.moment_text(at)} children()</small></span>
    <button class="ghost icon small" aria-label="Edit {name}" data-tip="Edit" on.click={on.edit()}>
      <Icon name={icons.pencil}/>
    </button>
    <button
      class="ghost icon small"
      aria-label="Remove {name}"
      data-tip="Remove"
      on.click={on.remove()}
    >
      <Icon name={icons.trash}/>
    </button>
  </div>
}
