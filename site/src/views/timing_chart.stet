// A switch's saving against its date. A threshold shows as a cliff.
import locale
import time { Date }
import ../rules/money { Cents, signed }
import ../rules/timing { Option }

const width = 600.0
const height = 140.0

// The highest and lowest savings that are drawn. Zero is always between them.
data Scale { high: Cents, low: Cents, days: Int }

fn Scale.of(options: [Option]) -> Scale {
  nets = options.map(option => option.net) + [0]
  Scale { high: nets.max() else 0, low: nets.min() else 0, days: options.size }
}

fn Scale.x(self, index: Int) -> F64 { tidy(F64(index) * width / F64(@days - 1)) }

fn Scale.y(self, net: Cents) -> F64 { tidy(F64(@high - net) * height / F64(max(@high - @low, 1))) }

fn tidy(coordinate: F64) -> F64 { (coordinate * 10.0).round() / 10.0 }

// The outline of the area between these savings and zero.
fn Scale.area(self, nets: [Cents]) -> Text {
  points = List.filled_by(nets.size, at => "{@x(at)},{@y(nets[at])}")
  "0,{@y(0)} {points.join(" ")} {width},{@y(0)}"
}

pub view TimingChart(options: [Option], chosen: Date?, today: Date, on.choose: Date) {
  live scale = Scale.of(options)
  live days_gone = options.count(option => option.day < today)
  var is_pressed = false

  fn choose_at(fraction: F64) {
    last = options.size - 1
    on.choose(options[(fraction * F64(last)).round().to_int_clamped(0, last)].day)
  }

  <figure>
    <figcaption>
      <span>"This year's true saving, by the date of the switch"</span>
      <span class="range">
        "{signed(options.map(it => it.net).min() else 0)} to {signed(options.map(it => it.net).max() else 0)}"
      </span>
    </figcaption>
    <svg
      viewBox="0 0 {width} {height}"
      role="img"
      aria-label="The saving for each date"
      on.pointerdown={
        @is_pressed = true
        choose_at(event.x / event.width)
      }
      on.pointermove={if @is_pressed { choose_at(event.x / event.width) }}
      on.pointerup={@is_pressed = false}
      on.pointercancel={@is_pressed = false}
    >
      <polygon class="gains" points={@scale.area(options.map(it => max(it.net, 0)))}/>
      <polygon class="losses" points={@scale.area(options.map(it => min(it.net, 0)))}/>
      <rect class="past" width={@scale.x(min(@days_gone, options.size - 1))} height={height}/>
      <line class="zero" x1="0" x2={width} y1={@scale.y(0)} y2={@scale.y(0)}/>
      if options.find_where(option => option.day == chosen) is some(at) {
        <line class="cursor" x1={@scale.x(at)} x2={@scale.x(at)} y1="0" y2={height}/>
        <circle cx={@scale.x(at)} cy={@scale.y(options[at].net)} r="5"/>
      }
    </svg>
    <div class="months" aria-hidden="true">
      for at, option in options key at {
        if option.day.day != 1 { continue }
        <span style.left="{@scale.x(at) * 100.0 / width}%">
          {locale.month_name(option.day.month, short: true)}
        </span>
      }
    </div>
  </figure>
}
