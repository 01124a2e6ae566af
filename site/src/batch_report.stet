// What came of acting on many things at once.

pub data Refused { name: Text, href: Href, reason: Text }

// `heading` goes above those that were refused.
pub data Report { summary: Text, heading: Text, refused: List<Refused> }

pub view BatchReport(report: Report) {
  <div
    id="report"
    class="alert report"
    class.success={report.refused.is_empty()}
    class.warning={not report.refused.is_empty()}
    role="status"
  >
    <p>
      <strong>{report.summary}</strong>
      if not report.refused.is_empty() { " {report.heading}" }
    </p>
    if not report.refused.is_empty() {
      <ul tabindex="0" aria-label={report.heading}>
        for i, refused in report.refused key i {
          <li><a href={refused.href}>{refused.name}</a>": {refused.reason}"</li>
        }
      </ul>
    }
  </div>
}
