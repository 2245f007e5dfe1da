// An issue of the magazine as it's saved, and what can happen to it.

pub type IssueNumber = Int where 1 <= it <= 9_999, "Choose a number from 1 to 9,999."

pub data Issue { number: IssueNumber }
