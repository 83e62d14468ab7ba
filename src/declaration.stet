// What a producer says that a run will hold, before it sends any of it.
import ./grid { Grid }
import ./hours { Hour, Lead }

pub const max_fields = 32
pub const max_leads = 512

// The name of a model or a field.
pub type Name = Text where 1 <= it.size <= 32 and it.bytes.all(is_name_byte)

fn is_name_byte(byte: u8) -> Bool { byte is 'a'..='z' | '0'..='9' | '_' }

pub data RunId { model: Name, issued: Hour }
pub RunId is Ordered

pub fn RunId.text(self) -> Text { "{@model}@{hours.format(@issued)}" }

pub type Fields = List<Name> where 1 <= it.size <= max_fields and are_distinct(it)

fn are_distinct(names: [Name]) -> Bool {
  every i in 0..names.size {
    every j in 0..i { names[i] != names[j] }
  }
}

pub type Leads = List<Lead> where 1 <= it.size <= max_leads and are_rising(it)

fn are_rising(leads: [Lead]) -> Bool {
  every i in 1..leads.size { leads[i - 1] < leads[i] }
}

// A run has one *piece*, which is a whole grid of values, for each field at each lead.
pub data Declaration { grid: Grid, leads: Leads, fields: Fields }

pub fn Declaration.piece_count(self) -> Int { @fields.size * @leads.size }
