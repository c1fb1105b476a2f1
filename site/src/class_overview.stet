// How a class is doing, in totals.
import extra/data_table
import ../../src/mark { Tally }
import ../../src/overview { Overview, TopicRow }
import ./mark_views { TallyBar }
import ./wording { title_list }

pub view ClassOverview(summary: Overview) {
  live uncovered = summary.topics.filter(is_uncovered).map(topic => topic.title)

  <dl class="stats">
    <div><dt>"Students"</dt><dd>"{summary.students.size}"</dd></div>
    <div><dt>"Meetings agreed"</dt><dd>"{summary.meetings}"</dd></div>
    <div><dt>"Topics cleared up"</dt><dd>"{summary.cleared}"</dd></div>
    <div><dt>"Explanations needed"</dt><dd>"{summary.topics.sum(topic => topic.needed)}"</dd></div>
  </dl>
  if not @uncovered.is_empty() {
    <p class="alert warning">
      "Students need {title_list(@uncovered)}, which no classmate has offered to explain."
    </p>
  }
  <TopicTable topics={summary.topics} students={summary.students.size}/>
}

fn is_uncovered(topic: TopicRow) -> Bool { topic.needed > 0 and topic.can_explain == 0 }

view TopicTable(topics: List<TopicRow>, students: Int) {
  live columns = [
    data_table.column("title", "Topic"),
    data_table.column("needed", "Need it", width: 130, numeric: true),
    data_table.column("understood", "Got it", width: 130, numeric: true),
    data_table.column("can_explain", "Can explain", width: 130, numeric: true),
    data_table.column("share", "Share of the class", sortable: false, width: 280, has_data: false),
  ]
  live table =
    data_table.table(topics, topic => topic.id, @columns, default_sort: "-needed", is_paged: false)

  <data_table.Table table={@table} label="Topics" empty="There are no topics yet.">
    view cell(topic, field) {
      match field {
        "share" => <TallyBar
          tally={Tally {
            needed: topic.needed,
            understood: topic.understood,
            can_explain: topic.can_explain,
          }}
          out_of={students}
        />
        else => "{@table.cell_text(topic, field)}"
      }
    }
  </data_table.Table>
}
