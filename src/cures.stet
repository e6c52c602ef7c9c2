// The adjustments that cure each defect, and the defect that too much of each brings on.
import ./inspection { Defect }
import ./recipe { Setting }

pub type Direction = raise | lower

pub data Adjustment { direction: Direction, setting: Setting }

pub table usual_cure(defect: Defect) -> Adjustment {
  :short     => Adjustment { direction: :raise, setting: :shot_size }
  :flash     => Adjustment { direction: :raise, setting: :clamp_force }
  :crack     => Adjustment { direction: :lower, setting: :hold_pressure }
  :burn      => Adjustment { direction: :lower, setting: :inject_speed }
  :streak    => Adjustment { direction: :lower, setting: :front_temp }
  :unmelt    => Adjustment { direction: :raise, setting: :back_pressure }
  :warp      => Adjustment { direction: :raise, setting: :cool_time }
  :sink      => Adjustment { direction: :raise, setting: :hold_pressure }
  :flow_mark => Adjustment { direction: :raise, setting: :inject_speed }
}

// The defect that each setting gives at the low end of its range, and at the high end.
table defects_at_ends(setting: Setting) -> (Defect, Defect) {
  :rear_temp       => (:unmelt, :streak)
  :middle_temp     => (:unmelt, :streak)
  :front_temp      => (:flow_mark, :streak)
  :coolant_temp    => (:flow_mark, :warp)
  :shot_size       => (:short, :flash)
  :screw_speed     => (:flow_mark, :unmelt)
  :back_pressure   => (:unmelt, :flash)
  :inject_speed    => (:flow_mark, :burn)
  :inject_pressure => (:short, :flash)
  :transfer        => (:flash, :flow_mark)
  :hold_pressure   => (:sink, :flash)
  :hold_time       => (:short, :crack)
  :cool_time       => (:warp, :crack)
  :clamp_force     => (:flash, :burn)
}

// The defect that this brings on if it's taken too far.
pub fn Adjustment.risk(self) -> Defect {
  (at_low_end, at_high_end) = defects_at_ends(@setting)
  if @direction is :raise { at_high_end } else { at_low_end }
}

// The main defects that each setting can give by itself, in any shot and with or without a purge,
// when it's below its standard value and when it's above.
table defects_when_wrong(setting: Setting) -> (List<Defect>, List<Defect>) {
  :rear_temp       => ([:unmelt], [:streak])
  :middle_temp     => ([:unmelt, :flow_mark], [:streak])
  :front_temp      => ([:short, :sink, :flow_mark], [:streak, :warp])
  :coolant_temp    => ([:crack, :flow_mark], [:warp])
  :shot_size       => ([:short, :sink, :flow_mark], [:flash])
  :screw_speed     => ([:flow_mark], [:unmelt])
  :back_pressure   => ([:unmelt, :flow_mark], [:flash])
  :inject_speed    => ([:short, :sink, :flow_mark], [:flash, :burn])
  :inject_pressure => ([:short, :sink, :flow_mark], [:flash])
  :transfer        => ([:flash], [:short, :sink, :flow_mark])
  :hold_pressure   => ([:short, :sink], [:flash, :crack])
  :hold_time       => ([:short, :warp, :sink], [:crack])
  :cool_time       => ([:warp], [:crack])
  :clamp_force     => ([:flash], [:burn])
}

fn Adjustment.cures(self, defect: Defect) -> Bool {
  (when_too_low, when_too_high) = defects_when_wrong(@setting)
  if @direction is :raise { when_too_low.has(defect) } else { when_too_high.has(defect) }
}

// Every cure but the usual one, in the order of the settings.
pub fn other_cures(defect: Defect) -> List<Adjustment> {
  adjustments = Setting.all.flat_map(setting => {
    Direction.all.map(direction => Adjustment { direction, setting })
  })

  adjustments.filter(adjustment => adjustment.cures(defect) and adjustment != usual_cure(defect))
}
