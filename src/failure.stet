// Why a command couldn't do its job, in words for the person who ran it.
pub data Failure { message: Text }

pub Failure is Shown {
  fn text(self) -> Text { @message }
}
