// For tests: the real old module and its real glue, with the fixed factors of sample_table.py. The
// team may edit their own factors, so a test that expects any has `with OldTable = Sample {}`.
import ./old_table { Answer, Entry, OldTable, Request }

pub port SampleTable {
  entries() readonly -> List<Entry>
  convert(request: Request) readonly -> Answer
}

pub data Sample {}

pub Sample is OldTable {
  forward resolve

  fn entries(self) -> List<Entry> { SampleTable.entries() }
  fn convert(self, request: Request) -> Answer { SampleTable.convert(request) }
}
