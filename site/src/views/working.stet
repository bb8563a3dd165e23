// One day's pipeline, step by step, for checking a run against the notices and the table.
import ../desk { Notice }
import ../rules/clock
import ../rules/outages
import ../rules/sheet { Sheet }
import ./lanes { Bar, HourAxis, RunBars, StageLane, stage_shade, stage_text }

pub view Working(sheet: Sheet, notices: [Notice]) {
  var chosen: Int? = none
  live day = sheet.setup.days().first_where(it => it == @chosen) else sheet.setup.first_day

  <div class="chart working">
    <div class="row days" role="group" aria-label="Day">
      for it in sheet.setup.days() {
        <button class="small" aria-pressed={it == @day} on.click={@chosen = it}>
          {clock.day_text(it)}
        </button>
      }
    </div>
    <div class="chart-row"><span></span><HourAxis/></div>
    <h3>
      "Build the timeline. " <small>"The newest notice wins, but only where it speaks."</small>
    </h3>
    for i, notice in notices {
      <NoticeLane notice={notice} number={i + 1} day={@day}/>
    }
    <Row label="Stage" class="outcome">
      <StageLane stretches={sheet.stretches} day={@day} tabindex={0}/>
    </Row>
    <h3>
      "Take area {sheet.setup.area}'s slots. "
      <small>"Solid ones are shed, and overlaps count once."</small>
    </h3>
    for stage in 1..=16 { <SlotLane sheet={sheet} stage={stage} day={@day}/> }
    <Row label="Grid off" class="outcome grid-off">
      <div class="lane">
        for outage in sheet.outages key outage.from {
          <Bar
            span={outage}
            day={@day}
            class="outage"
            data-tip={clock.span_text(outage)}
            tabindex="0"
          >
            <span>{clock.times_text(outage)}</span>
          </Bar>
        }
      </div>
    </Row>
    <h3>
      "Join and warm up. "
      <small>
        "Gaps up to {clock.duration_text(sheet.setup.generator.join)} are run through, "
        "and each run starts {sheet.setup.generator.warm_up} min early."
        if sheet.setup.generator.cool_down > 0 {
          " It then cools down for {sheet.setup.generator.cool_down} min after its last outage."
        }
      </small>
    </h3>
    <Row label="Generator" class="outcome">
      <div class="lane"><RunBars sheet={sheet} day={@day}/></div>
    </Row>
  </div>
}

view Row(label: Str, children: view(), ...div) {
  <div class="chart-row" ...><span>{label}</span><div class="lanes">children()</div></div>
}

// A notice that says nothing about the day has no lane.
view NoticeLane(notice: Notice, number: Int, day: Int) {
  announced = notice.announcements().filter(it => it.span.overlaps(clock.whole_day(day)))

  if announced.is_empty() { return }

  <Row label="Notice {number}" class="notice-lane">
    <div class="lane stages">
      for i, it in announced key i {
        <Bar
          span={it.span}
          day={day}
          class="shade shade-{stage_shade(it.stage)}"
          data-tip="{stage_text(it.stage)}, {clock.span_text(it.span)}"
          tabindex="0"
        >
          <span>{stage_text(it.stage)}</span>
        </Bar>
      }
    </div>
  </Row>
}

// Nor has a stage that has no slot for the area that day.
view SlotLane(sheet: Sheet, stage: Int, day: Int) {
  slots = sheet.slots.filter(it => it.stage == stage and it.span.overlaps(clock.whole_day(day)))

  if slots.is_empty() { return }

  <Row label="Stage {stage} list" class="slot-lane">
    <div class="lane thin">
      for i, slot in slots key i {
        tip = "Listed under Stage {stage}: {clock.span_text(slot.span)}"
        <Bar span={slot.span} day={day} class="listed" data-tip={tip} tabindex="0"/>
        if outages.outage_in(slot, sheet.stretches, sheet.setup.includes_lower) is some(shed) {
          <Bar span={shed} day={day} class="outage"/>
        }
      }
    </div>
  </Row>
}
