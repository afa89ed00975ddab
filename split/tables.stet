// Checks the tables of a planner that isn't proved.

import ./groups { TableSize }

pub fn fit_and_differ(tables: [[u16]], table_size: TableSize) -> Bool {
  claim if result {
    tables.all_distinct(table => table) and every table in tables { table.size <= table_size }
  }

  tables.all(table => table.size <= table_size) and Set.of(tables).size == tables.size
}
