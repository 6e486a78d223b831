// Carries the rules on points and time over to the rows and totals of a report.
part of report

spec fn have_own_lines(points: [Point]) -> Bool {
  every later, point in points {
    every earlier in 0..later { points[earlier].line_number < point.line_number }
  }
}

proof fn rows_for_point(points: [Point], rows: [Row], ids: [Int], id: PointId) {
  require have_own_lines(points), are_rows_of(points, rows, ids), id < points.size
  claim rows_for(rows, points[id].line_number) == ids.count_of(id)
  decreases ids.size

  if ids.size > 0 {
    rows_for_point(points, rows[..ids.size - 1], ids[..ids.size - 1], id)
  }
}

proof fn branches_are_described(points: [Point], branches: [Branch], reports: [BranchReport]) {
  require have_own_lines(points), reports.size == branches.size
  require every index, branch in branches {
    are_rows_of(points, reports[index].rows, branch.points)
      and reports[index].effort_ms == branch.effort
  }

  claim reports.sum(report => report.effort_ms) == branches.sum(branch => branch.effort)
  claim every id, point in points {
    reports.sum(report => rows_for(report.rows, point.line_number)) == appearances(branches, id)
  }

  decreases branches.size

  if branches.size > 0 {
    last = branches.size - 1
    branches_are_described(points, branches[..last], reports[..last])
    prove every id, point in points {
      rows_for(reports[last].rows, point.line_number) == branches[last].points.count_of(id)
    } by {
      rows_for_point(points, reports[last].rows, branches[last].points, id)
    }
  }
}

proof fn path_has_no_repeats(points: [Point], tip: Int) {
  require is_tree(points), 0 <= tip < points.size
  claim every id: PointId {
    path_from_start(points, tip).count_of(id) == Int(path_from_start(points, tip).has(id))
  }

  decreases tip

  if tip != start { path_has_no_repeats(points, points[tip].parent) }
}

proof fn time_lost_in_all(logs: [LogReport]) {
  claim time_lost(logs.flat_map(log => log.scenes)) == logs.sum(log => time_lost(log.scenes))
}
