# Visual Schedule Sync

A TCP server that keeps a classroom's devices showing the current step of its picture schedule.
