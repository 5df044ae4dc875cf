// Marks the bad stretch, by sliding its two ends along the drawing or by typing measurements.
import editing { Draft }
import widgets/range_slider { Range, Slider }
import ../../share/terms { Feet, Stretch }
import ./layout { Field }
import ./line_drawing { LineDrawing }

pub view StretchFields(edit stretch: Draft<Stretch>) {
  // The drawing keeps the last stretch that made sense, while a number is half typed.
  var drawn = @stretch.value() else Stretch { start: 0, end: 1, length: 60 }
  var thumbs = Range { low: @drawn.start, high: @drawn.end }
  live typed = @stretch.value()

  task follow_fields {
    restart on @typed

    if @typed is some(valid) {
      @drawn = valid
      @thumbs = Range { low: valid.start, high: valid.end }
    }
  }

  fn follow_thumbs() {
    @stretch.start.set(Feet.of(@thumbs.low) else return)
    @stretch.end.set(Feet.of(@thumbs.high) else return)
  }

  <LineDrawing stretch={@drawn}/>
  <Slider
    class="stretch-slider"
    aria-label="Bad stretch"
    low_label="Street end"
    high_label="House end"
    max={@drawn.length}
    value={edit @thumbs}
    on.input={follow_thumbs()}
  />
  <div class="fields">
    <Field label="From, ft" inputmode="numeric" value={edit @stretch.start} required/>
    <Field label="To, ft" inputmode="numeric" value={edit @stretch.end} required/>
    <Field label="Line, ft" inputmode="numeric" value={edit @stretch.length} required/>
  </div>
}
