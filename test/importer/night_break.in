      Rule {
        name: "break",
        rank: 1,
        days: Days { weekdays: [:saturday] },
        spans: [Span.parse("02:00-02:30")],
        value: "closed",
      },
