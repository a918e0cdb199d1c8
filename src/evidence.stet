// What the operator is shown about a caller, in the log and on request.
import addr { Net }
import ./history { Count, Part }
import ./marks { Mark }
import ./turns { Class }

pub data Standing { host: Net, class: Class, repeated: Int, threshold: Int }

// `worst` has the most repeated parts, worst first. It may not have all of them.
pub data Evidence { standing: Standing, mark: Mark?, worst: List<(Part, Count)> }

pub fn Standing.summary(self) -> LogLine {
  "CALLER {@host} {@class.name} repeated={@repeated} threshold={@threshold}"
}

// The repetition in the lines after the first adds up to the first one's.
pub fn Evidence.lines(self) -> List<LogLine> {
  claim result.size > @worst.size

  var lines: List<LogLine> = [@standing.summary()]
  if @mark is some(mark) { lines.push(mark.summary()) }
  for (part, count) in @worst {
    var line: LogLine = "PART {@standing.host} repeated={count.repeated()} sent={count.sent}"
    line.add(" allowed={count.allowed} offset={part.range.start} length={part.range.size()}")
    line.add(" version={part.edition.version} name={part.edition.name}")
    lines.push(line)
  }

  unlisted = @standing.repeated - @worst.sum(((_, count)) => count.repeated())
  if unlisted > 0 { lines.push("REST {@standing.host} repeated={unlisted}") }
  lines
}
