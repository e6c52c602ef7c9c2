// The usual cure for each defect, and the defect that too much of that cure brings on.
import ./inspection { Defect }
import ./recipe { Setting }

pub type Direction = raise | lower

pub table for_defect(defect: Defect) -> (Direction, Setting, Defect) {
  :short     => (:raise, :shot_size, :flash)
  :flash     => (:raise, :clamp_force, :burn)
  :crack     => (:lower, :hold_pressure, :sink)
  :burn      => (:lower, :inject_speed, :flow_mark)
  :streak    => (:lower, :front_temp, :flow_mark)
  :unmelt    => (:raise, :back_pressure, :flash)
  :warp      => (:raise, :cool_time, :crack)
  :sink      => (:raise, :hold_pressure, :flash)
  :flow_mark => (:raise, :inject_speed, :burn)
}
