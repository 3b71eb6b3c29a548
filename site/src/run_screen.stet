// One pay run, which payroll can download, and then mark paid or cancel.
import icons { Icon }
import locale
import widgets/dialog
import ../../src/pay_runs { Progress, RunHeading, Signature }
import ./layout { Shell }
import ./run_lines { RunLines }

view RunScreen(number: Int) at "/runs/{number}" in Shell {
  live found = await Server.pay_runs.get(number)
  live heading = @found.heading
  var is_canceling = false

  <title>"Run {number}"</title>
  <header>
    <hgroup>
      <h1>"Run {number} " <ProgressBadge progress={@heading.progress}/></h1>
      <p>"Pay date {locale.date(@heading.pay_date)}"</p>
    </hgroup>
    <div class="row">
      if @heading.progress is not :canceled(_, _) {
        <a class="button" href="/runs/{number}/lines.csv" download>
          <Icon name={icons.download}/>"Download"
        </a>
      }
      if @heading.progress is :prepared {
        <button class="ghost danger" on.click={@is_canceling = true}>"Cancel this run"</button>
        <button class="primary" on.click={await mark_paid(@heading)}>"Mark paid"</button>
      }
    </div>
  </header>
  <div class="history muted">
    <p>"Made by {signed(@heading.made)}"</p>
    match @heading.progress {
      :prepared => {}
      :paid(by) => <p>"Marked paid by {signed(by)}"</p>
      :canceled(by, reason) => {
        <p>"Canceled by {signed(by)}"</p>
        <p class="reason">"“{reason}”"</p>
      }
    }
  </div>
  <RunLines shown={@found.shown} label="Lines"/>
  if @is_canceling {
    <CancelDialog number={number} on.close={@is_canceling = false}/>
  }
}

fn signed(by: Signature) -> Text { "{by.name} on {locale.date_time(by.at)}" }

pub fn progress_label(progress: Progress) -> Text {
  match progress {
    :prepared => "Prepared"
    :paid(_) => "Paid"
    :canceled(_, _) => "Canceled"
  }
}

pub view ProgressBadge(progress: Progress) {
  <span class="badge" class.primary={progress is :prepared} class.success={progress is :paid(_)}>
    {progress_label(progress)}
  </span>
}

fn mark_paid(take heading: RunHeading) {
  detail = "Its awards will read as paid on {locale.date(heading.pay_date)}. This can't be undone."
  if await dialog.confirm("Mark run {heading.number} paid?", detail: detail, accept: "It's paid") {
    await Server.pay_runs.mark_paid(heading.number)
  }
}

view CancelDialog(number: Int, on.close) {
  <dialog.Dialog aria-label="Canceling" on.close={on.close()}>
    <h2>"Cancel run {number}?"</h2>
    <form
      on.submit={
        await Server.pay_runs.cancel(number, form)
        await on.close()
      }
    >
      <p>
        "Its awards go back to waiting, so make sure that nobody pays from its spreadsheet. This can't be undone."
      </p>
      <div><label>"Reason" <textarea name="reason" required></textarea></label></div>
      <footer>
        <button type="button" on.click={on.close()}>"Keep it"</button>
        <button class="danger">"Cancel the run"</button>
      </footer>
    </form>
  </dialog.Dialog>
}
