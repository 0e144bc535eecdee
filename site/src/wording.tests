expect ["study hours", "IQ", "élan", ""].map(capitalized) == ["Study hours", "IQ", "Élan", ""]

expect amount_text(12_000) == "12,000"
expect amount_text(0.5) == "0.5"
expect amount_text(0.05) == "0.05"
expect amount_text(-0.25) == "−0.25"
