// The tank's reading, the deliveries, and the supplier's terms.
import icons { Icon }
import ../rows { litres_text }
import ../rules/clock
import ../rules/diesel { TankReading }
import ../state
import ./litres_dialog { LitresDialog }
import ./step { Step }

// A reading is none if it's a new one.
type Editing = nothing | reading(TankReading?)

pub view DieselStep() {
  var editing = Editing.nothing

  <Step number={4} title="Diesel" is_done={state.entered.reading is not none}>
    view button() {
      <button class="small" on.click={@editing = :reading(none)}>"New reading"</button>
    }
    if state.entered.reading is some(reading) {
      <Entry
        name="the reading"
        at={reading.at}
        litres={reading.litres}
        class="reading"
        on.edit={@editing = :reading(reading)}
        on.remove={state.set_reading(none)}
      />
    } else {
      <p class="muted">"Enter what's in the tank, to see what to order and by when."</p>
    }
  </Step>
  match @editing {
    :nothing => {}
    :reading(original) => <LitresDialog
      subject={:reading}
      first_time={original?.at else state.now}
      first_litres={original?.litres}
      on.save={state.set_reading(TankReading { at: value.0, litres: value.1 })}
      on.close={@editing = :nothing}
    />
  }
}

view Entry(name: Str, at: Int, litres: Int, on.edit, on.remove, ...div) {
  <div class="entry" ...>
    <span><b>{litres_text(litres)}</b>" " <small>{clock.moment_text(at)}</small></span>
    <button class="ghost icon small" aria-label="Edit {name}" data-tip="Edit" on.click={on.edit()}>
      <Icon name={icons.pencil}/>
    </button>
    <button
      class="ghost icon small"
      aria-label="Remove {name}"
      data-tip="Remove"
      on.click={on.remove()}
    >
      <Icon name={icons.trash}/>
    </button>
  </div>
}
