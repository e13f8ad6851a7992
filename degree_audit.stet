// Audits a student's transcript against a degree's requirements.

import ./src/transcript

pub type Attempt = transcript.Attempt
