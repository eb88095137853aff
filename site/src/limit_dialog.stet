// The form that sets or clears a limit, for a grower or an officer.
import time { Date }
import ../../share/methods { Need }
import ../../src/limits
import ../../src/schedule { Days }
import ./layout { Field, FormButtons, Modal }

// A limit is cleared by giving the locked need.
pub type Purpose =
  | set_own
  | clear_own(need: Need)
  | set_for
  | clear_for(grower_id: Text, need: Need)

// `children` goes above the fields, and for `:set_for` it includes the one called "grower_id".
pub view LimitDialog(
  id: Text,
  title: Str,
  purpose: Purpose,
  offered: Days,
  on.close,
  children: view(),
) {
  live is_clearing = purpose is :clear_own(_) | :clear_for(_, _)
  live needs_reason = purpose is :set_for | :clear_for(_, _)

  <Modal title={title} on.close={on.close()}>
    <SavingForm id={id} purpose={purpose} on.saved={await on.close()}>
      children()
      if not @is_clearing {
        <Field label="Most bins each day" name="bins" inputmode="numeric" required/>
      }
      <DaysFields offered={offered}/>
      if @needs_reason {
        <Field label="Reason, which they'll see" name="reason" required/>
      }
      <FormButtons
        label={if @is_clearing { "Clear the limit" } else { "Save the limit" }}
        on.cancel={on.close()}
      />
    </SavingForm>
  </Modal>
}

// Each call has its own form. If one handler chose between them, a blank reason would get the
// browser's message in place of ours.
view SavingForm(id: Text, purpose: Purpose, on.saved, children: view()) {
  // allow(unchecked-edit): a later limit is meant to replace earlier ones, whoever set them.
  match purpose {
    :set_own => <form
      on.submit={
        await Server.limits.set_own(id, form)
        await on.saved()
      }
    >
      children()
    </form>
    :clear_own(need) => <form
      on.submit={
        await Server.limits.set_own(id, need, form)
        await on.saved()
      }
    >
      children()
    </form>
    :set_for => <form
      on.submit={
        await Server.limits.set_for(id, form)
        await on.saved()
      }
    >
      children()
    </form>
    :clear_for(grower_id, need) => <form
      on.submit={
        await Server.limits.set_for(id, grower_id, need, form)
        await on.saved()
      }
    >
      children()
    </form>
  }
}

// A date is hard to blank on a phone, so having no last day is a box to tick.
view DaysFields(offered: Days) {
  var has_no_end = offered.last is none

  <Field label="First day" name="first" type="date" value="{offered.first}" required/>
  if not @has_no_end {
    <Field
      label="Last day"
      name="last"
      type="date"
      value="{offered.last else offered.first}"
      required
    />
  }
  <label><input type="checkbox" checked={edit @has_no_end}/>"No last day"</label>
}

pub fn only(day: Date) -> Days { Days { first: day, last: day } }
