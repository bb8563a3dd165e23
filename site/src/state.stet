// What the page knows. The desk is saved, and the rest is worked out from it.
import storage
import widgets/dialog
import widgets/toasts
import ./comparison { Comparison }
import ./desk { Desk, Notice }
import ./example
import ./reading/table
import ./rules/changes { Change }
import ./rules/clock { Time }
import ./rules/diesel { Delivery, TankReading }
import ./rules/fuel { Litres, LitresAnHour, Tank }
import ./rules/runs { CoolDownMinutes, JoinMinutes, WarmUpMinutes }
import ./rules/setup { DayCount, FirstDay, Generator }
import ./rules/sheet { Sheet }
import ./rules/supplier { Supplier }
import ./warnings

const storage_key = "desk"

pub var now = clock.from_moment(Clock.now())

task keep_time {
  loop {
    await sleep(Duration.from_ms(60_000 - Clock.now().ms().floor_mod(60_000)))
    @now = clock.from_moment(Clock.now())
  }
}

var first_visit = example.desk_for(clock.day_of(@now))
live saved = storage.slot(storage_key, @first_visit)

pub live entered: Desk = @saved.value

// The table is read again only when its own text changes.
live table_text = @entered.table
pub live rotation = table.read(@table_text).rotation
pub live area = @entered.area_in(@rotation)

pub live notices = @entered.notices_in_order()
live announcements = desk.announcements_in(@notices)
pub live example_warning = example.warning_for(@entered)
pub live is_save_unreadable = @saved.is_unreadable
pub live hour_warnings = warnings.about_hours(@rotation)
live table_warnings = warnings.about_table(@rotation)
live notice_warnings = warnings.about_notices(@notices)

live plain_sheet: Sheet? =
  @entered.setup(@rotation).map(setup => sheet.make(@rotation, @announcements, setup))

// With a reading, the fuel is planned again each minute, since deadlines go by.
pub live run_sheet: Sheet? = match @entered.diesel() {
  some(diesel) => @plain_sheet.map(it => it.with_diesel(@rotation, @announcements, diesel, @now))
  none => @plain_sheet
}

pub live sheet_warnings: List<Text> = @table_warnings
  + @notice_warnings
  + warnings.about_example_fuel(@entered)
  + (@run_sheet.map(it => warnings.about_runs(it) + warnings.about_diesel(it)) else [])

pub live last_change: Comparison? = if @run_sheet is some(after) {
  comparison.since_previous(@rotation, @notices, after)
} else {
  none
}

pub live run_changes: List<Change> = @last_change?.changes else []

pub fn set_table(text: Text) {
  @saved.change(it => {
    // The example's area was never her choice.
    if it.table == example.table and text != example.table { it.area = none }
    it.set_table(text)
  })
}

pub fn set_area(area: Int?) { @saved.change(it => it.area = area) }

pub fn confirm_lower_stages(answer: Bool) { @saved.change(it => it.includes_lower = answer) }

pub fn add_notice(issued: Time, text: Text) { @saved.change(it => it.add_notice(issued, text)) }

pub fn put_notice(notice: Notice) { @saved.change(it => it.put_notice(notice)) }

pub action remove_notice(notice: Notice) {
  overlap if running

  @saved.change(it => it.remove_notice(notice.id))
  if await toasts.show_with_button("The notice was removed.", "Undo") { put_notice(notice) }
}

pub fn set_join(minutes: JoinMinutes) { @saved.change(it => it.generator.join = minutes) }

pub fn set_warm_up(minutes: WarmUpMinutes) { @saved.change(it => it.generator.warm_up = minutes) }

pub fn set_cool_down(minutes: CoolDownMinutes) {
  @saved.change(it => it.generator.cool_down = minutes)
}

pub fn set_fuel(rate: LitresAnHour, tank: Tank) {
  @saved.change(it => it.generator = Generator { ..it.generator, rate, tank })
}

pub fn set_reading(reading: TankReading?) { @saved.change(it => it.reading = reading) }

pub fn add_delivery(at: Time, litres: Litres) { @saved.change(it => it.add_delivery(at, litres)) }

pub fn put_delivery(delivery: Delivery) { @saved.change(it => it.put_delivery(delivery)) }

pub fn remove_delivery(id: Int) { @saved.change(it => it.remove_delivery(id)) }

pub fn set_supplier(supplier: Supplier) { @saved.change(it => it.supplier = supplier) }

pub fn set_first_day(day: FirstDay) { @saved.change(it => it.first_day = day) }

pub fn set_day_count(count: DayCount) { @saved.change(it => it.day_count = count) }

pub fn remove_example() { @saved.change(it => example.remove_from(edit it)) }

pub action start_over() {
  skip if running

  detail = "Your table, notices, generator and diesel will be erased from this browser."
  if await dialog.confirm("Start over?", detail: detail, accept: "Erase", is_destructive: true) {
    // The example already stands in for a damaged save, so setting it wouldn't write over that.
    if @saved.is_unreadable { _ = Storage.set(:local, storage_key, none) }
    fresh = example.desk_for(clock.day_of(@now))
    @saved.change(it => it = it.replaced_by(fresh))
  }
}
