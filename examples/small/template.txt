ORDER FORM

Customer: {{customer}}
Start date: {{start: date}}
Total: {{total: money}}

Customer will pay {{total}} within 30 days. Fees are not refundable.
