// Where everything is, below the folder that the command line names.

pub data Folders { top: Path }

pub fn Folders.roster(self) -> Path { "{@top}/roster.csv" }
pub fn Folders.status(self) -> Path { "{@top}/status.txt" }
pub fn Folders.outbox(self) -> Path { "{@top}/outbox" }
pub fn Folders.collected(self) -> Path { "{@top}/collected" }
pub fn Folders.state(self) -> Path { "{@top}/state" }
pub fn Folders.drafts(self) -> Path { "{@state()}/drafts" }
pub fn Folders.unsent(self) -> Path { "{@state()}/unsent" }
pub fn Folders.ledger(self) -> Path { "{@state()}/ledger.json" }
pub fn Folders.crew(self) -> Path { "{@state()}/crew.json" }

pub fn Folders.of_notices(self) -> List<Path> { [@outbox(), @collected(), @drafts(), @unsent()] }
