// The secretary's list of every request, in the order filed.
import locale
import router
import extra/data_table
import ../../src/growers
import ../../src/meetings
import ../../src/proxies { Request }
import ./grower_picker { GrowerPicker }
import ./meeting_layout { MeetingLayout }

view QueueScreen(id: Text) at "/meetings/{id}/requests" in MeetingLayout {
  live meeting = await Server.meetings.one(id)
  live register = await Server.growers.list()
  live queue = await Server.proxies.queue(id)
  live columns = [
    data_table.column("name", "Grower"),
    data_table.column("place", "Place", width: 90, searchable: false),
    data_table.column("ranking", "Choices", cell_class: "wrap", has_data: false),
    data_table.column("filed_at", "Filed", searchable: false),
  ]
  live table = data_table.table(@queue, request => request.grower_id, @columns)
  var filer_search = ""

  <div class="row spread">
    <data_table.Search table={@table} label="Find a request"/>
    if @meeting.stage is not :adjourned {
      <GrowerPicker
        label="Enter a paper form for"
        offered={@register}
        search={edit @filer_search}
        on.pick={router.push("/meetings/{id}/requests/{value}")}
      />
    }
  </div>
  <data_table.Table table={@table} label="Requests" empty="Nobody has asked for a proxy yet.">
    view cell(request, field) {
      match field {
        "name" => <a class="row-link" href="/meetings/{id}/requests/{request.grower_id}">
          {request.name}
        </a>
        "ranking" => <Choices request={request}/>
        "filed_at" => "{locale.date_time(request.filed_at)}{if request.is_on_paper { ", on paper" } else { "" }}"
        else => "{request.place}"
      }
    }
  </data_table.Table>
  <data_table.Footer table={@table}/>
}

view Choices(request: Request) {
  <span class="row tight">
    for rank, choice in request.choices {
      if choice.outcome is :carrying {
        <span class="badge success">"{rank + 1}. {choice.name} ✓"</span>
      } else {
        <span class="badge">"{rank + 1}. {choice.name}"</span>
      }
    }
  </span>
}
