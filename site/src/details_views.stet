// A resident's details, to read and to fill in.
import editing { Draft }
import icons { Icon }
import ../../share/details { Details }
import ./layout { Field }
import ./words

pub view DetailsFields(edit draft: Draft<Details>) {
  <div class="pair">
    <Field label="Name" value={edit @draft.name} required/>
    <Field label="Phone (optional)" type="tel" value={edit @draft.phone}/>
  </div>
  <Field label="Address" value={edit @draft.address} required/>
  <div>
    <Field
      label="Days between visits"
      class="short"
      inputmode="numeric"
      aria-describedby="interval-hint"
      value={edit @draft.interval}
      required
    />
    <small id="interval-hint" class="muted">
      "The most days in a row that are fine without a visit."
    </small>
  </div>
  <div>
    <label>
      "What visitors should know (optional)"
      <textarea placeholder="Afternoons are best. Ring twice." value={edit @draft.note}></textarea>
    </label>
  </div>
}

pub view DetailsList(details: Details) {
  <ul class="facts">
    <li><Icon name={icons.map_pin}/>{details.address}</li>
    if not details.phone.is_blank() { <li><Icon name={icons.phone}/>{details.phone}</li> }
    <li>
      <Icon name={icons.calendar_heart}/>
      "Happy to go {words.day_count(details.interval)} between visits"
    </li>
    if not details.note.is_blank() { <li><Icon name={icons.sticky_note}/>{details.note}</li> }
  </ul>
}
