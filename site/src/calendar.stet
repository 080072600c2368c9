// The clock, and the week's forecast.
import icons { Icon }
import ./ahead
import ./game
import ./rules/summer
import ./rules/weather { Sky, minutes_per_day }

pub view Calendar() {
  live today = weather.day_of(game.summer.minute)

  <p class="clock" class.foreseen={ahead.is_foreseen}>
    if ahead.is_foreseen { <small>"Foreseen "</small> }
    {weather.date_and_time(ahead.summer.minute)}
  </p>
  <div class="forecast">
    <small>"Each pond’s peak melt, in liters a minute"</small>
    <ol aria-label="Forecast">
      for day, sky in weather.forecast key day {
        <li
          class={sky.name}
          tabindex="0"
          aria-current={day == @today}
          data-tip="Day {day + 1}: {sky.label}"
        >
          <Icon name={symbol(sky)} aria-label={sky.label}/>
          <b>{summer.pond_share(sky.melt, game.summer.ponds.size)}</b>
          <progress
            aria-label="Day {day + 1}"
            max={minutes_per_day}
            value={(game.summer.minute - day * minutes_per_day).clamp(0, minutes_per_day)}
          ></progress>
        </li>
      }
    </ol>
  </div>
}

table symbol(sky: Sky) -> icons.Drawing {
  :cloudy => icons.cloud
  :hazy   => icons.cloud_sun
  :sunny  => icons.sun
  :hot    => icons.thermometer_sun
}
