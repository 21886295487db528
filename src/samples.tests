// Tables for the other tests to use.
import big { Integer }
import ./correlations { Table }
import ./decimals

// Reads a lower triangle such as "1; 0.5 1".
pub fn table_of(text: Str) -> Table {
  Table.of(text.split(';').map(row => row.words().map(word => {
    decimals.parse(word) else panic("the sample has only numbers")
  })))
}

pub fn integers(numbers: [Int]) -> List<Integer> { numbers.map(n => Integer.from_int(n)) }
