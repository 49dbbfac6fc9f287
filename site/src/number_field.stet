// The field for every number on the page, and the limits of each kind of number.
import ./advice { max_oven }
import ./history { max_diners }
import ./lunch { max_cooked }
import ./rush { max_minutes }
import ./service { max_amount, max_tray_size }
import ./spread { max_leeway }

// A number with no step is a whole one.
pub table NumberKind | least: Int | most: Int?    | step: Str? {
  diners             | 1          | max_diners    | none
  portions_sold      | 0          | max_diners    | none
  portions_left      | 0          | none          | none
  tray_size          | 1          | max_tray_size | none
  oven               | 1          | max_oven      | none
  least_trays        | 0          | max_oven      | none
  cooked_trays       | 0          | max_cooked    | none
  minutes            | 1          | max_minutes   | none
  leeway             | 0          | max_leeway    | none
  share              | 0          | 100           | "0.1"
  money              | 0          | max_amount    | "0.01"
}

// The value, its handlers and any other attributes go to the input.
pub view NumberField(
  label: Str,
  unit: Str,
  kind: NumberKind,
  is_lead: Bool = false,
  is_unused: Bool = false,
  ...input,
) {
  <label class.lead={is_lead} class.unused={is_unused}>
    {label}
    <span class="input" data-unit={unit}>
      <input type="number" min={kind.least} max={kind.most} step={kind.step} .../>
    </span>
  </label>
}
