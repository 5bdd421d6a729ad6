// What several files of tests share. The plain versions are in plain.tests.

import forgiving { Tolerance }

// Allows as many edits as any tolerance can.
pub const lenient = Tolerance { one_edit_from: 2, two_edits_from: 3 }
