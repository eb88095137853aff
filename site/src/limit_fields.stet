// The fields that a grower's forms for limits share with an officer's.
import time { Date }
import ../../src/schedule { Days }
import ./layout { Field }

pub view BinsField() {
  <Field label="Most bins each day" name="bins" inputmode="numeric" required/>
}

// A date is hard to blank on a phone, so having no last day is a box to tick.
pub view DaysFields(offered: Days) {
  var has_no_end = offered.last is none

  <Field label="First day" name="first" type="date" value="{offered.first}" required/>
  if not @has_no_end {
    <Field
      label="Last day"
      name="last"
      type="date"
      value="{offered.last else offered.first}"
      required
    />
  }
  <label><input type="checkbox" checked={edit @has_no_end}/>"No last day"</label>
}

pub fn only(day: Date) -> Days { Days { first: day, last: day } }
