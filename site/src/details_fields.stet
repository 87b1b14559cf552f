// The fields for a resident's details.
import editing { Draft }
import ../../share/details { Details }
import ./layout { Field }

pub view DetailsFields(edit draft: Draft<Details>) {
  <div class="pair">
    <Field label="Name" value={edit @draft.name} required/>
    <Field label="Phone (optional)" type="tel" value={edit @draft.phone}/>
  </div>
  <Field label="Address" value={edit @draft.address} required/>
  <div>
    <Field
      label="Days between visits"
      class="short"
      inputmode="numeric"
      aria-describedby="interval-hint"
      value={edit @draft.interval}
      required
    />
    <small id="interval-hint" class="muted">
      "The most days in a row that are fine without a visit. 7 is a week."
    </small>
  </div>
  <div>
    <label>
      "What visitors should know (optional)"
      <textarea placeholder="Afternoons are best. Ring twice." value={edit @draft.note}></textarea>
    </label>
  </div>
}
