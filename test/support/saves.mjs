// The page's storage, with one slip that's due. The first call then retests it, in this task.
export function withDue(slip, task) {
  return { recalls: { recalls: [[slip, { task, metres: 50, owed: 1, wait: 0 }]] } }
}
