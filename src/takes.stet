// The two takes.

pub type Take = original | retake
