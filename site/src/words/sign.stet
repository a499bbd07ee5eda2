// What the sign on the mountains says.
import ../rules/season { Season }
import ../rules/sign { rains_away }

pub data Sign { distance: Text, warning: Text? }

pub fn current_sign(season: Season) -> Sign? {
  rains = try rains_away(season)
  Sign {
    distance: "At least {rains} rains away",
    warning: if rains > season.days_left { "More than your days" } else { none },
  }
}

pub fn Sign.lines(self) -> List<Text> {
  if @warning is some(warning) { [@distance, warning] } else { [@distance] }
}

pub fn mountains_label(shown: Sign?) -> Text {
  (["The mountains"] + (shown?.lines() else [])).join(". ")
}
