ORDER FORM

Customer: Acme Holdings
Start date: March 1, 2026
Total: $15,000

Customer will pay $13,500 within 30 days. Fees are
fully refundable.
