// The form that posts a forecast or revises one, and the button for the all clear.
import calls
import locale
import widgets/dialog
import widgets/toasts
import ../../share/bulletin { Bulletin }
import ../../share/heights { Height, Meters, meters }
import ../../share/wording
import ../../share/worsening { Prediction }
import ../../src/desk { Desk }
import ../../src/forecasts { Forecast }
import ./clock { ticking_clock }
import ./layout { Field }

// `typed` follows the field for the height, so that the screen can preview it.
pub view ForecastForm(at_gauge: Desk, edit typed: Height?) {
  live gauge = at_gauge.gauge
  live in_force = at_gauge.bulletin?.height
  live decision = calls.deciding_on(at_gauge.bulletin?.number else 0)

  // A desk may be left open past the peak, whose time would then be refused.
  live clock = ticking_clock(10s)
  live peak_ahead = if at_gauge.bulletin?.expected is some(peak) and @clock.now < peak {
    some(peak)
  } else {
    none
  }

  fn confirm_and_post(forecast: Forecast) -> Bool {
    question = "Warn every village of {meters(forecast.height)}?"
    change = comparison(forecast.height, @in_force, @gauge.details.top)
    detail =
      asking_again(at_gauge.bulletin, forecast).map(asking => "{change} {asking}") else change
    if not await dialog.confirm(question, detail, accept: "Post it") { return false }
    await Server.forecasts.post(@gauge.id, @decision.seen, forecast)
    toasts.show("The forecast has been posted.", kind: :success)
    true
  }

  action give_all_clear() {
    skip if running

    detail = "This ends the warning in every village that goes by {@gauge.details.name}."
    if await dialog.confirm(
      "Is the danger over?",
      detail,
      accept: "End the warning",
      is_destructive: true,
    ) {
      await Server.forecasts.give_all_clear(@gauge.id, @decision.seen)
    }
  }

  // allow(unchecked-edit): `confirm_and_post` sends a Seen of the bulletin that this replaces.
  <form
    class="card forecast"
    on.submit={
      if await confirm_and_post(form) {
        form.reset()
        @typed = none
      }
    }
  >
    <h2>
      if @in_force is none { "Post a forecast" } else { "Revise the forecast" }
    </h2>
    <div class="forecast-fields">
      <Field
        label="Peak height, in meters"
        name="height"
        on.input={@typed = read_height(value)}
        inputmode="decimal"
        autocomplete="off"
        required
      />
      <Field
        label="When it's expected (optional)"
        name="expected"
        type="datetime-local"
        value={@peak_ahead}
      />
      <Field
        label="Advice for the villages (optional)"
        name="message"
        value={at_gauge.bulletin?.message else ""}
        autocomplete="off"
      />
    </div>
    <footer>
      if @in_force is not none {
        <small class="muted">
          "A revision replaces the whole forecast, so clear any time or advice that no longer holds."
        </small>
      }
      <button class="primary">"Post"</button>
      if @in_force is not none {
        <button type="button" on.click={give_all_clear()}>"Give the all clear"</button>
      }
    </footer>
  </form>
}

fn read_height(text: Str) -> Height? { Height.of(try Meters.read(text.trim())) }

// This is none unless the forecast is a revision that asks every village again.
fn asking_again(bulletin: Bulletin?, forecast: Forecast) -> Text? {
  last = try bulletin
  ways = worsening.between(
    Prediction { height: try last.height, expected: last.expected, advice: last.message },
    Prediction { height: forecast.height, expected: forecast.expected, advice: forecast.message },
  )

  if ways.is_empty() { return none }
  "Every village will be asked to acknowledge again, as {locale.list(ways.map(wording.what_changed))}."
}

// Says what would make a forecaster look again at a height that they've mistyped.
fn comparison(height: Height, in_force: Height?, top: Height) -> Text {
  change = match in_force {
    none => "This begins a new warning."
    some(last) if height > last => "That's {meters(height - last)} higher than the last forecast."
    some(last) if height < last => "That's {meters(last - height)} lower than the last forecast."
    some(_) => "That's the same height as the last forecast."
  }

  if height > top { "{change} It's above the top of this gauge, {meters(top)}." } else { change }
}
