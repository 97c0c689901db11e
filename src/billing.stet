// What a contract allows, and what it charges.
import json { Json }

// An amount in the publisher's currency.
pub type Money = Decimal(2)
pub type Price = Money where 0 <= it <= 1_000_000

// `free_lines` is the allowance for the whole book.
pub data Contract { free_lines: Size, price_per_line: Price }
pub Contract is Json
