{
  "name": "Copier lease",
  "zone": "America/New_York",
  "starts": "2025-01-01",
  "first_term": "3 years",
  "notice": {"opens": "120 days", "closes": "90 days"},
  "fee": {"amount": 450.00, "per": "1 month"},
  "renewals": [
    {"length": "1 year", "fee": {"amount": 495.00, "per": "1 month"}}
  ],
  "early_exits": [
    {"last_day": "2027-06-30", "notice": {"closes": "3 months"}, "fee": 1000.00}
  ],
  "methods": [
    {"name": "email", "received_after": "0 days", "cutoff": "17:00", "received_on_business_days": true},
    {"name": "mail", "received_after": "3 business days", "cutoff": "16:00", "sent_on_business_days": true}
  ],
  "holidays": ["2027-01-01", "2027-05-31", "2027-07-05", "2027-09-06", "2027-11-25", "2027-12-24"],
  "notices_sent": [{"by": "mail", "sent": "2027-09-28T15:59", "for": "2027-12-31"}]
}
