// Small pieces that every screen draws in the same way.
import icons { Icon }
import extra/data_table { FilterOption }
import ../logbook
import ../places
import ../rules/audit { Standing }
import ../rules/records { InstrumentId }

pub view StandingBadge(standing: Standing) {
  match standing {
    :traceable => <span class="badge primary"><Icon name={icons.link}/>{standing.label}</span>
    :in_doubt => <span class="badge warning">
      <Icon name={icons.triangle_alert}/>{standing.label}
    </span>
    :broken => <span class="badge danger"><Icon name={icons.unlink}/>{standing.label}</span>
  }
}

pub fn standing_options() -> List<FilterOption> {
  Standing.all.map(it => FilterOption { value: it.name, label: it.label })
}

pub view Tag(id: InstrumentId) {
  <a class="tag" href={places.of_instrument(id)}>{logbook.tag(id)}</a>
}

// Stands in for a sheet when there's no record to show.
pub view Blank(title: Str, children: view()) {
  <div class="sheet"><div class="empty"><h1>{title}</h1> children()</div></div>
}

pub view NotFound(noun: Str) {
  <Blank title="No such {noun}"><p>"It isn't among the records in this browser."</p></Blank>
}
