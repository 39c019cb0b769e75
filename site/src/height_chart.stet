// A bar for each landmark, which shows its outlook at every height, and a slider to try them out.
import ../../share/heights { Height, meters }
import ../../share/wording
import ../../src/landmarks { Landmark }
import ./landmark_forms { KindIcon }
import ./outlook_views { OutlookLabel }
import ./scale
import ./scale { Scale, height_at }

pub view HeightChart(village_id: Text, listed: List<Landmark>, forecast: Height?) {
  live readings = listed.flat_map(it => scale.readings_in(it.evidence))
  live axis = scale.around(@readings + [forecast].filter_map(it => it))

  // Until the slider is moved, it follows the forecast.
  var tried: Int? = none
  live usual = forecast?.units else ((@axis.low + @axis.high) / 2)
  live position = (@tried else @usual).clamp(@axis.low, @axis.high)
  live height = height_at(@position)

  <div class="card chart">
    <div class="chart-row chart-top">
      <div>
        <h2>"If the river reaches {meters(@height)}"</h2>
        <Caption forecast={forecast} height={@height} on.reset={@tried = none}/>
      </div>
      <div class="axis">
        <input
          type="range"
          aria-label="River height to try"
          aria-valuetext={meters(@height)}
          min={@axis.low}
          max={@axis.high}
          value={@position}
          on.input={@tried = value}
        />
        <div class="ticks" aria-hidden="true">
          for tick in @axis.ticks() key tick {
            <span style.left="{@axis.percent(tick)}%">"{tick / 100} m"</span>
          }
        </div>
      </div>
    </div>
    for landmark in listed {
      <ChartRow village_id={village_id} landmark={landmark} axis={@axis} height={@height}/>
    }
  </div>
}

view Caption(forecast: Height?, height: Height, on.reset) {
  <small>
    match forecast {
      none => "This isn't a forecast. Slide to try any height."
      some(peak) if peak == height => "That's the forecast. Slide to try another height."
      some(peak) => {
        "This isn't the forecast. "
        <button class="link" on.click={on.reset()}>"Go back to {meters(peak)}"</button>
      }
    }
  </small>
}

view ChartRow(village_id: Text, landmark: Landmark, axis: Scale, height: Height) {
  <div class="chart-row">
    <div class="chart-name">
      <KindIcon kind={landmark.details.kind}/>
      <div>
        <a href="/villages/{village_id}/landmarks/{landmark.id}">{landmark.details.name}</a>
        <small class="evidence">{wording.summary(landmark.evidence)}</small>
      </div>
    </div>
    <div class="bar" aria-hidden="true">
      for band in axis.bands(landmark.evidence) {
        <span
          class="is-{band.outlook.name}"
          style.width="{axis.percent(band.to) - axis.percent(band.from)}%"
        ></span>
      }
      <i style.left="{axis.percent(height.units)}%"></i>
    </div>
    <OutlookLabel outlook={landmark.evidence.outlook_at(height)}/>
  </div>
}
