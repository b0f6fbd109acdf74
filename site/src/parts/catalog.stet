// The areas and modules that a program is made of.
import fields
import icons { Icon }
import extra/data_table { DataTable }
import ../forms/area_form { AreaForm }
import ../forms/module_form { ModuleForm }
import ../rules/ids { unsaved }
import ../rules/program { Area, AreaId, Credits, Module, ModuleId, Program, show_credits }
import ../rules/record { Record }
import ./words

pub view AreaList(program: Program) {
  var edited: Area? = none

  <section>
    <header>
      <hgroup><h2>"Areas"</h2><p>"{words.credits(program.total_credits())} in all"</p></hgroup>
      <button on.click={@edited = Area { id: AreaId(unsaved), name: "", credits: 30 }}>
        <Icon name={icons.plus}/>"Add area"
      </button>
    </header>
    if program.areas.is_empty() {
      <p class="empty">
        "Begin with the areas that your credits are divided into, such as foundations, electives and the thesis."
      </p>
    }
    <div class="tiles">
      for at, area in program.areas {
        <button
          class="plain tile area-{words.hue(at)}"
          aria-label="Edit the area {area.name}"
          on.click={@edited = area}
        >
          <strong>{area.name}</strong>
          <span>
            {words.credits(area.credits)} if area.weight != 1 { " · weight {F64(area.weight)}" }
          </span>
          if program.needed_in(area) > area.credits {
            <span>
              "Its compulsory modules come to {words.credits(program.needed_in(area))}, so that's what you need."
            </span>
          }
        </button>
      }
    </div>
    if @edited is some(area) {
      <AreaForm key={area.id} area={area} on.close={@edited = none}/>
    }
  </section>
}

pub data Row { id: Int, name: Text, credits: Credits, kind: Text, areas: Text, offered: Text }
pub Row is fields.Fields

fn row_for(module: Module, program: Program) -> Row {
  Row {
    id: Int(module.id),
    name: module.name,
    credits: module.credits,
    kind: if module.is_compulsory { "Compulsory" } else { "Elective" },
    areas: module.areas.filter_map(id => program.area(id)?.name).join(", "),
    offered: module.offered.label,
  }
}

pub view ModuleTable(record: Record) {
  var edited: Module? = none

  live columns = [
    data_table.column("name", "Module", cell_class: "wrap"),
    data_table.column("credits", "CP"),
    data_table.column("kind", "Kind"),
    data_table.column("areas", "Counts in", cell_class: "wrap"),
    data_table.column("offered", "Offered", cell_class: "wide-only"),
    data_table.actions_column("Edit"),
  ]
  live rows = record.program.modules.map(it => row_for(it, record.program))
  live table = data_table.table(@rows, row => "{row.id}", @columns)

  // Modules are mostly entered an area at a time, so a new one starts out like the one before.
  fn add() {
    var new = Module { id: ModuleId(unsaved), name: "", credits: 6, areas: [] }
    if record.program.modules.last() is some(last) {
      (new.areas, new.is_compulsory) = (last.areas, last.is_compulsory)
    }

    @edited = new
  }

  <section>
    <header>
      <h2>"Modules"</h2>
      <button disabled={record.program.areas.is_empty()} on.click={add()}>
        <Icon name={icons.plus}/>"Add module"
      </button>
    </header>
    <DataTable
      table={@table}
      label="Module catalog"
      empty="Add every compulsory module. An elective can wait until you take it."
    >
      view cell(row, field) {
        match field {
          "credits" => "{show_credits(row.credits)}"
          "actions" => <button
            class="ghost icon small"
            aria-label="Edit {row.name}"
            on.click={@edited = record.program.module(ModuleId(row.id))}
          >
            <Icon name={icons.pencil}/>
          </button>
          else => "{@table.cell_text(row, field)}"
        }
      }
    </DataTable>
    if @edited is some(module) {
      <ModuleForm key={module.id} record={record} module={module} on.close={@edited = none}/>
    }
  </section>
}
