// The shape that stands for each mark, wherever it's shown.
import ../rules/clues { Mark }

// A cross, a tick and a question mark, as lines in a square that runs from -10 to 10.
pub table path_of(mark: Mark) -> Str {
  :ruled_out => "M-4 -4L4 4M4 -4L-4 4"
  :sure      => "M-5 0.5L-1.5 4L5 -4"
  :in_doubt  => "M-3.4 -3.2C-3.4 -7.4 3.6 -7.4 3.6 -3.2C3.6 -0.6 0 -0.8 0 2M0 6v0.1"
}

pub view Symbol(mark: Mark) {
  <svg class="symbol" data-mark={mark.name} viewBox="-10 -10 20 20" aria-hidden="true">
    <path d={path_of(mark)}/>
  </svg>
}

// Its question mark keeps it from being taken for a hook's own number.
pub view Forecast(count: Int) {
  <span class="forecast"><Symbol mark={:in_doubt}/>"{count}"</span>
}
