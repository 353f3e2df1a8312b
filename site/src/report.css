.report { grid-area: report }
