/* The look cuts a row's small print short, and a reason's time is at its end. */
.lost small { white-space: normal }
