import ../rules/standing { Standing }

table tone(standing: Standing) -> Literal {
  :trusted => "success"
  :waiting => "waiting"
  :loaded  => "primary"
  :due     => "warning"
  :spent   => "danger"
}

pub view StandingBadge(standing: Standing) {
  <span class="standing badge {tone(standing)}">{standing.label}</span>
}
