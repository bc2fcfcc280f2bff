import ./bench

// A slider that shows each value in the drawing as it moves, and is one step for Undo.
pub view Slider(label: Str, amount: Int, unit: Str, least: Int, most: Int, on.slide: Int) {
  <label class="slider">
    <span>{label}</span>
    <output aria-hidden="true">"{amount}{unit}"</output>
    <input
      type="range"
      aria-label={label}
      min={least}
      max={most}
      value={amount}
      on.input={on.slide(value)}
      on.change={bench.commit()}
    />
  </label>
}
