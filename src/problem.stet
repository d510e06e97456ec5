// The reasons why a case can't be assessed.
import time { Date, Year }
import ./facts { Sale, ShareSplit }

pub type Problem =
  | threshold_too_high
  | repeated_result(company: Text, year: Year)
  | repeated_name(Text)
  | unknown_company(Text)
  | unknown_holder(Text)
  | no_shares(company: Text)
  | too_many_shares(company: Text)
  | one_for_one(ShareSplit)
  | repeated_split(ShareSplit)
  | split_too_large(ShareSplit)
  | no_final_owner(company: Text)
  | sale_to_self(Sale)
  | oversold(Sale, held: Int)
  | unnamed_deal(Sale)
  | deal_on_two_dates(deal: Text, first: Date, other: Date)
  | proposed_in_deal(deal: Text)
  | transfer_to_self(company: Text, year: Year)
  | too_much_loss(company: Text)

pub Problem is Shown {
  fn text(self) -> Text {
    match self {
      :threshold_too_high => "a threshold can't be above 100%"
      :repeated_result(company, year) => "{company} has two results for {year}"
      :repeated_name(name) => "{name} is listed twice among the final owners and companies"
      :unknown_company(name) => "{name} isn't a listed company"
      :unknown_holder(name) => "{name} isn't a listed final owner or company"
      :no_shares(company) => "{company} has no shares"
      :too_many_shares(company) => "{company} has too many shares to count"
      :one_for_one(split) => "{split}, but a split's two numbers must differ"
      :repeated_split(split) => "{split}, but that's listed twice"
      :split_too_large(split) => "{split}, which leaves too many shares to count"
      :no_final_owner(company) =>
        "{company} is held only by a circle of companies with no final owner"
      :sale_to_self(sale) if sale.deal is some(deal) =>
        "in the deal {deal}, {sale} has the same seller and buyer"
      :sale_to_self(sale) => "{sale} has the same seller and buyer"
      :oversold(Sale { deal: some(deal), seller, company, .. }, held) =>
        "in the deal {deal}, {seller} sells more shares in {company} than the {held} held before it"
      :oversold(sale, held) => "{sale} is more than the {held} that the seller then holds"
      :unnamed_deal(sale) => "{sale} is in a deal with an empty name"
      :deal_on_two_dates(deal, first, other) =>
        "the deal {deal} has sales on both {first} and {other}"
      :proposed_in_deal(deal) => "a proposed sale stands alone, so it can't be in the deal {deal}"
      :transfer_to_self(company, year) => "{company} has a group transfer to itself in {year}"
      :too_much_loss(company) => "{company}'s losses are too large to add up"
    }
  }
}
