// A picture of a day's chairs, and the sentence that goes with it.
import icons { Icon }
import ../../share/shares { Share, one }
import ../../src/forecasts { Forecast }
import ../../src/plans { Summary }
import ../../src/state { Chairs }
import ./wording

// The chairs fill from the left, first with those who are certain and then with those who may come.
pub view Gauge(chairs: Int, certain: Int, expected: Int) {
  <div
    class="gauge"
    role="img"
    aria-label="{wording.barbers(expected)} of {chairs.with_noun("chair", "chairs")} filled"
  >
    for chair in 0..chairs key chair {
      <span class="chair" class.certain={certain >= (chair + 1) * one}>
        <span
          class="fill"
          style.width="{(expected - chair * one).clamp(0, one) * 100 / one}%"
        ></span>
        <Icon name={icons.armchair}/>
      </span>
    }
  </div>
}

type Outlook = filled | probably_filled | ask_more | short

fn outlook(chairs: Int, forecast: Forecast) -> Outlook {
  if forecast.certain >= chairs * one { return :filled }
  if forecast.expected >= chairs * one { return :probably_filled }
  if forecast.if_asked >= chairs * one { :ask_more } else { :short }
}

pub view Verdict(day: Summary, forecast: Forecast) {
  live count = forecast.to_ask

  // The hours are free text, so the app can't tell whether today's haircuts are over.
  live ask = "Ask {@count} more{if day.stage is :today { " if there's still time" } else { "" }}"

  match outlook(day.setup.chairs, forecast) {
    :filled => <strong class="verdict success">"Every chair is taken"</strong>
    :probably_filled => <strong class="verdict success">"Enough have been asked"</strong>
    :ask_more => <strong class="verdict primary">{@ask}</strong>
    :short if @count == 0 => <strong class="verdict warning">"Short, with nobody to ask"</strong>
    :short => <strong class="verdict warning">"{@ask}, and still short"</strong>
  }
}

pub fn advice(chairs: Int, forecast: Forecast, is_anyone_coming_free: Bool) -> Text {
  spare = forecast.certain / one - chairs
  if_asked = wording.barbers(forecast.if_asked)
  match outlook(chairs, forecast) {
    :filled if spare > 0 =>
      "That's {spare.with_noun("barber", "barbers")} more than there are chairs for."
    :filled => "There's no need to ask anyone else."
    :probably_filled => "Wait for the replies. If some say no, more names will be suggested."
    :ask_more => "That would bring the estimate to {if_asked}."
    :short if forecast.to_ask == 0 and is_anyone_coming_free =>
      "Wait for a rest period to end, or find more volunteers."
    :short if forecast.to_ask == 0 => "To fill the chairs, find more volunteers."
    :short if forecast.if_asked == forecast.expected =>
      "That's everyone who can be asked now, and asking them wouldn't raise the estimate."
    :short => "That's everyone who can be asked now, and would bring the estimate to {if_asked}."
  }
}

test "a day speaks of a new estimate just when the suggestions would raise it" (
  chairs: Chairs,
  expected: Share,
  added: Share,
) {
  if_asked = expected + each(0, added)
  said = advice(chairs, Forecast { certain: 0, expected, if_asked, to_ask: 1 }, each(true, false))
  is_short = expected < chairs * one
  expect said.contains("bring the estimate to") == (is_short and if_asked > expected)
  expect said.contains("wouldn't raise the estimate") == (is_short and if_asked == expected)
}
