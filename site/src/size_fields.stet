// The part of a form where a bowl's size is typed.
import editing { Draft }
import ../../share/bowl { Measurement, Millimeters }
import ./layout { Field }
import ./outlines { Outline, Scale }

// The outline follows `typed`, so a missing digit or a swapped pair shows before it's saved.
pub view SizeFields(
  edit height: Draft<Millimeters>,
  edit width: Draft<Millimeters>,
  typed: Measurement?,
  scale: Scale,
) {
  live room = Scale {
    height: max(scale.height, typed?.height else 1),
    width: max(scale.width, typed?.width else 1),
  }

  <div class="preview"><Outline size={typed} scale={@room}/></div>
  <div class="fields">
    <Field
      label="Height (mm)"
      inputmode="numeric"
      autocomplete="off"
      value={edit @height}
      required
      autofocus
    />
    <Field label="Width (mm)" inputmode="numeric" autocomplete="off" value={edit @width} required/>
  </div>
}
