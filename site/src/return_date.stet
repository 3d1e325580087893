// The date on a return's form. It follows today until the checker begins to fill the form in. Then
// it stays put, since the item was back by that day, even if midnight follows.
import form_state
import time { Date }
import ./layout { Field }

// For the form with the id "return". Its other fields have to call `begin` as they're typed in.
pub helper return_date(today: Date) {
  var begun_on: Date? = none
  var typed: Text? = none

  pub live offered = @begun_on else today

  // This is none while what's typed isn't a date.
  pub live chosen = if @typed is some(text) { Date.parse(text) } else { some(@offered) }

  pub action begin() {
    skip if running

    if @begun_on is none { await form_state.enter("return", "begun_on", "{today}") }
  }

  pub fn set_begun_on(text: Str) { @begun_on = Date.parse(text) }

  pub fn set_typed(text: Str) {
    @typed = Text(text)
    begin()
  }
}

pub view ReturnDateField(date: return_date) {
  // Back and a reload put back fields, and not vars, so the day that they began is kept in a field.
  // It comes first, since a typed date is only put back if its default is as it was.
  <input name="begun_on" aria-label="Begun on" hidden on.input={date.set_begun_on(value)}/>
  <Field
    label="Came back on"
    name="date"
    type="date"
    value="{date.offered}"
    required
    on.input={date.set_typed(value)}
  />
}
