import ../rules/review { Standing }

pub view Stamp(standing: Standing) {
  <span class="stamp is-{standing.name}">{standing.label}</span>
}
