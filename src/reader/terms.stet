// Turns a draft into a term, by finding its unit in the calendar.

part of reader

fn Draft.term(self) -> Term fails Unreadable { Term { unit: @unit(), qualifiers: @qualifiers } }

fn Draft.unit(self) -> Unit fails Unreadable {
  claim if succeeds {
    result.is_canonical() and (result.year() < 0) == (@era == :bc)
  }

  if @part is not :whole and @name is :day(_, _, _) | :month(_, _) { fail :unexpected(@offset) }
  match @name {
    :day(year, month, day) => {
      number = calendar.day_number(@year(year), month, day) else fail :no_such_date(@offset)
      :day(number)
    }
    :month(year, month) => :month(@year(year), month)
    :year(digits) => {
      year = @year(digits)
      refuse_c_for_century(self, digits)
      @block(:year, year)
    }
    :plural(digits) => {
      year = @year(digits)
      scale = units.plural_scale(year) else fail :no_such_date(@offset)
      @block(scale, year)
    }
    :hyphen_year(digits, scale) => {
      if @era == :bc { fail :unexpected(@offset) }
      @block(scale, @year(digits))
    }
    :ordinal(number, scale) => @block(scale, @in_era(number * scale.years - 1))
    :lone_day(_, _, year_offset) => fail :unexpected(year_offset)
    :lone_month(_) | :lone_ordinal(_) | :omitted => fail :unexpected(@offset)
  }
}

fn Draft.block(self, scale: Scale, year: Year) -> Unit fails Unreadable {
  if not scale.has(@part) { fail :unexpected(@offset) }
  units.block_of(scale, year, @part)
}

fn Draft.year(self, digits: Number) -> Year fails Unreadable {
  refuse_short_year_without_era(self, digits)
  @in_era(digits)
}

fn Draft.in_era(self, digits: Int) -> Year fails Unreadable {
  if digits < 1 { fail :no_such_date(@offset) }
  Year.of(if @era == :bc { -digits } else { digits }) else fail :no_such_date(@offset)
}
