// What the verdict rests on: the customers as a map and as a table, and the severity rules.
import widgets/tabs
import ./dot_map { DotMap }
import ./tables { GroupTable, RuleTable }

table Exhibit | label: Str {
  map         | "Map"
  groups      | "Customer groups"
  rules       | "Severity rules"
}

pub view Evidence() {
  var shown = Exhibit.map

  <section id="evidence" class="panel" aria-label="Evidence">
    <header>
      <tabs.Tabs
        id="exhibits"
        aria-label="Evidence"
        items={Exhibit.all}
        selected={@shown}
        on.select={@shown = value}
      >
        view label(exhibit) { {exhibit.label} }
      </tabs.Tabs>
      if @shown == :map {
        <small class="muted">"Each dot is {dot_map.customers_per_dot} customers."</small>
      }
    </header>
    <tabs.Panel id="exhibits" class="exhibit">
      match @shown {
        :map => <DotMap/>
        :groups => <GroupTable/>
        :rules => <RuleTable/>
      }
    </tabs.Panel>
  </section>
}
