// The field for the farm's name. Answers belong to a farm, so a new name may mean a new
// application, which sitting.stet asks about.
import ../sitting

pub view FarmName() {
  <label>
    "Farm's name"
    <input
      id="current"
      class="farm"
      value={sitting.farm_as_typed}
      on.input={sitting.type_farm(value)}
      on.change={sitting.settle_farm()}
      on.blur={sitting.settle_farm()}
    />
  </label>
}
