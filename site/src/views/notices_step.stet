// The notices, with the newest on top.
import icons { Icon }
import ../desk { Notice }
import ../rules/clock
import ../state
import ./notice_dialog { NoticeDialog }
import ./notice_reading { NoticeReading }
import ./step { Step }

const max_shown = 3

type Editing = nothing | new | existing(Notice)

pub view NoticesStep() {
  var editing = Editing.nothing
  var shows_all = false
  live newest_first = state.notices.reversed()
  live shown = if @shows_all { @newest_first.size } else { min(@newest_first.size, max_shown) }

  <Step number={2} title="Notices" is_done={not state.notices.is_empty()}>
    view button() {
      <button class="small" class.primary={state.run_sheet is not none} on.click={@editing = :new}>
        "Paste a notice"
      </button>
    }
    if state.notices.is_empty() {
      <p class="muted">"Paste each announcement as it comes. Until then, the stage is unknown."</p>
    }
    for i, notice in @newest_first[..@shown] {
      <NoticeCard
        notice={notice}
        number={@newest_first.size - i}
        on.edit={@editing = :existing(notice)}
      />
    }
    if @newest_first.size > max_shown {
      <button class="link" on.click={@shows_all = not @shows_all}>
        if @shows_all { "Show fewer" } else { "Show all {@newest_first.size} notices" }
      </button>
    }
  </Step>
  match @editing {
    :nothing => {}
    :new => <NoticeDialog key="new" original={none} on.close={@editing = :nothing}/>
    :existing(notice) => <NoticeDialog
      key={notice.id}
      original={notice}
      on.close={@editing = :nothing}
    />
  }
}

view NoticeCard(notice: Notice, number: Int, on.edit) {
  <article class="notice">
    <header>
      <h3>"Notice {number} " <small>{clock.moment_text(notice.issued)}</small></h3>
      <button
        class="ghost icon small"
        aria-label="Edit notice {number}"
        data-tip="Edit"
        on.click={on.edit()}
      >
        <Icon name={icons.pencil}/>
      </button>
      <button
        class="ghost icon small"
        aria-label="Remove notice {number}"
        data-tip="Remove"
        on.click={state.remove_notice(notice)}
      >
        <Icon name={icons.trash}/>
      </button>
    </header>
    <blockquote>{notice.text}</blockquote>
    <NoticeReading reading={notice.reading()}/>
  </article>
}
