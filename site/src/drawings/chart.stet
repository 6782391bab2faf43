// The frame that the charts share. Their vertical axis is always the share of sidewalk in shade.

const left = 50.0
const right = 450.0
const top = 12.0
const bottom = 212.0

// A horizontal axis runs from zero to `steps` times `step`.
pub data Axis { step: Int, steps: Int }

// Returns an axis of at most five round steps that reaches `most`.
pub fn Axis.reaching(most: Int) -> Axis {
  var power = 1
  loop {
    for step in [power, 2 * power, 5 * power] {
      if step * 5 >= most { return Axis { step, steps: max(1, most.ceil_div(step)) } }
    }

    power *= 10
  }
}

pub fn Axis.x(self, amount: Int) -> F64 {
  (left + (right - left) * F64(amount) / F64(@step * @steps)).round_to(1)
}

pub fn y(percent: F64) -> F64 { (bottom - (bottom - top) * percent / 100.0).round_to(1) }

pub view Chart(title: Str, axis: Axis, axis_label: Str, children: view(), ...figure) {
  <figure ...>
    <figcaption>{title}</figcaption>
    <svg viewBox="0 0 480 252" role="img" aria-label={title}>
      for percent in 0..=100 by 25 {
        <path class="rule" d="M {left} {y(F64(percent))} H {right}"/>
        <text x={left - 8.0} y={y(F64(percent)) + 4.0} text-anchor="end">"{percent}%"</text>
      }
      for i in 0..=axis.steps {
        <text class="tick" x={axis.x(i * axis.step)} y={bottom + 17.0} text-anchor="middle">
          {(i * axis.step).with_commas()}
        </text>
      }
      <text x={(left + right) / 2.0} y={bottom + 35.0} text-anchor="middle">{axis_label}</text>
      children()
    </svg>
  </figure>
}

test Axis.reaching {
  0    => Axis { step: 1, steps: 1 }
  2037 => Axis { step: 500, steps: 5 }
  2500 => Axis { step: 500, steps: 5 }
  2501 => Axis { step: 1000, steps: 3 }
}
